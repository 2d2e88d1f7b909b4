// News, or why the player's last step did nothing. A notice takes the advice's place for a few
// seconds, or until their next step.
import ../rules/floods { Verdict }
import ./advice { Advice }

const news_time = 3500ms

pub var current: Advice? = none

pub fn clear() { @current = none }

// In the pool, one binding can bring both a flood and a molt, after which cases need `new_length`.
pub fn announce(flood: Verdict?, new_length: Int?) {
  var news = List<Text>()
  if flood is some(verdict) {
    news.push(match verdict {
      :held => "The case held against the flood."
      :torn => "Too light! The flood tore an anchor loose."
    })
  }

  if new_length is some(length) {
    news.push("The larva has molted. Its cases now need {length} letters.")
  }

  if not news.is_empty() {
    show(Advice(if flood == :torn { :bad } else { :good }, news.join(" ")), news_time)
  }
}

pub fn say_mouth_is_full() {
  show(Advice(:bad, "The larva can't hold any more. Let a letter go."), 2s)
}

pub fn say_caught_up(case: Str) {
  show(Advice(:calm, "Caught up with another tab. The case is {case}."), news_time)
}

action show(advice: Advice, time: Duration) {
  restart if running

  @current = advice
  await sleep(time)
  @current = none
}
