// Gathers the changes of leader, and the three moments that get captions.
import ./collapse { Collapse, is_worst_collapse, worst_collapse }
import ./decider { Decider, decisive_whistle, is_decisive }
import ./lead { are_true_changes, lead_changes, leads_of }
import ./reign { Reign, is_longest_reign, longest_reign }
import ./rivalry { Rivalry }

pub data Story { changes: List<Bool>, reign: Reign, collapse: Collapse?, decider: Decider }

pub fn story_of(rivalry: Rivalry) -> Story {
  claim are_true_changes(rivalry, result.changes)
  claim is_longest_reign(rivalry, result.reign)
  claim is_worst_collapse(rivalry, result.collapse)
  claim is_decisive(rivalry, result.decider)

  leads = leads_of(rivalry)
  Story {
    changes: lead_changes(leads),
    reign: longest_reign(rivalry, leads),
    collapse: worst_collapse(rivalry, leads),
    decider: decisive_whistle(rivalry, leads),
  }
}
