// The best score in each water, which the browser keeps.
import json { Json }
import storage
import ../rules/floods { Water }

data Records { best_scores: Map<Text, Int> = Map() }
Records is Json

live saved = storage.slot("records", Records {})

pub fn best_score(water: Water) -> Int { @saved.value.best_scores.get(water.name) else 0 }

pub fn note_score(water: Water, score: Int) {
  @saved.change(it => {
    edit best = it.best_scores.get_or_insert(water.name, 0)
    best = max(best, score)
  })
}
