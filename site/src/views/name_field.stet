// A field for a name that can be changed, but not to nothing, or to one that's in use.
import unicode
import ../rules/flow { Name, read_name }

pub view NameField(label: Str, name: Str, taken: List<Text>, on.rename: Name, ...div) {
  var draft = Text(name)
  var problem: Text? = none

  // The name may also change from outside, as it does on Undo.
  task follow_name {
    restart on name

    (@draft, @problem) = (Text(name), none)
  }

  fn refuse(why: Str) { (@draft, @problem) = (Text(name), Text(why)) }

  fn finish() {
    typed = read_name(@draft) else return refuse("It can't be blank, so it's been put back.")
    if taken.any(other => unicode.name_key(other) == unicode.name_key(typed)) {
      return refuse("“{typed}” is already in use.")
    }

    // The field only shows the new name once it's been saved.
    (@draft, @problem) = (Text(name), none)
    on.rename(typed)
  }

  <div ...>
    <input aria-label={label} value={edit @draft} on.change={finish()}/>
    if @problem is some(why) { <small class="danger" role="alert">{why}</small> }
  </div>
}
