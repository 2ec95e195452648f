// The project, which is saved in the browser, and what's worked out from it.
import storage
import ./rules/comparison { Comparison }
import ./rules/example { example_twins }
import ./rules/project { Project }

live saved = storage.slot("project", Project { twins: example_twins() })

pub live twins = @saved.value.twins
pub live rulings = @saved.value.rulings
pub live compared = Comparison(@twins)
pub live findings = @compared.findings
pub live verdict = project.verdict(@compared, @rulings)
