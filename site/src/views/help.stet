import widgets/dialog

pub view Help(on.close) {
  <dialog.Dialog aria-label="How it works" on.close={on.close()}>
    <h2>"How it works"</h2>
    <p>
      "List the screens of two apps that should behave alike, and pair the action names that mean the same. "
      "The page then opens both apps and makes every tap on both at once, shortest routes first."
    </p>
    <h3>"What counts as a difference"</h3>
    <p>
      "The two screens are of different kinds, or one has an action that nothing on the other is paired with. "
      "Titles aren't compared. Where the screens are mostly unlike, the walk goes no further that way, so mending one difference can uncover another."
    </p>
    <h3>"Carrying on past an exception"</h3>
    <p>
      "Where the apps part ways on purpose, record an exception and press “Carry on from here”. "
      "Tap each phone by itself until they're in step again, and save those taps as a bridge. "
      "The walk goes on from its end, but the screens that it only goes through stay unchecked."
    </p>
    <p>
      "A bridge gets a caution if one app passes more confirmations or identity checks on it. "
      "If an edit makes one of its taps stop elsewhere, or leaves it ending out of step, it's broken, and isn't crossed."
    </p>
    <h3>"What can be skipped"</h3>
    <p>
      "A screen that you mark as purely informational, if it has exactly one action. "
      "A confirmation or an identity check never can be. "
      "A success or an error message can, but it gets a caution, since the page then doesn't compare which taps end in that outcome."
    </p>
    <p>
      "If a marked screen has two actions, such as “Got it” and “Back”, pick one as its way back, and it's skipped by the other. "
      "That only happens while its way back leads to another screen that a customer must come through first, on every route to it. "
      "Which earlier screen it leads to isn't compared. The pick is cleared if the screen loses its mark, or gains or loses an action."
    </p>
    <h3>"When the flows are equivalent"</h3>
    <p>
      "Only when every reachable pair of screens has been checked, and none differs. "
      "An intended exception is still a difference."
    </p>
    <p class="muted">"Your work is saved in this browser, and isn't sent anywhere."</p>
    <footer><button on.click={on.close()}>"Close"</button></footer>
  </dialog.Dialog>
}
