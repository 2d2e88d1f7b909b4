// The word that the player is putting together: the letters at the mouth, the trim, and what they
// spell. Only this file decides when Bind waits, and when the letters give it reason to ask.
import ./draft { Draft, is_true_draft, read_draft }
import ./joining { Move, least_kept }
import ./larva { Larva, mouth_capacity }
import ./tube { Letter }

// Why the word on offer may not be the one that the player meant.
pub type Doubt = refused_letter | typed_on

pub type Mouth {
  // The loose stones' letters, and then the outlines: letters that were typed, and have no stone
  // yet.
  pub readonly letters: Text = "",
  // How many letters the player has asked to shed.
  pub readonly trim: Size = 0,
  // Reading the draft searches the vocabulary, so it's done once for each change.
  pub readonly draft: Draft = :bare,
  // The word that the player has asked to bind once its outlines are filled. Their next step calls
  // that off.
  pub readonly waiting: Move? = none,
  // Whether a typed letter was refused behind these letters. It lasts until they change.
  pub readonly has_overflowed: Bool = false,
  // How many letters there were when Bind first had to wait. It lasts until one of those is let go,
  // or a tap or a hint clears the outlines.
  entered_count: Size? = none,
}
  claim @letters.size <= mouth_capacity
  // A refused letter casts no doubt on a word that's built afterward.
  claim if @has_overflowed { @letters.size == mouth_capacity }
  // A Bind that waits is never left to bind some other word.
  claim if @waiting is some(move) { @draft == :ready(move) }

pub fn Mouth.new() -> Mouth { Mouth {} }

pub spec fn Mouth.is_up_to_date(self, larva: Larva) -> Bool {
  is_true_draft(@draft, larva.tube.word(), @letters, @trim, larva.length(), larva.vocabulary.words)
}

pub fn Mouth.doubt(self) -> Doubt? {
  claim (result == :refused_letter) == @has_overflowed

  if @has_overflowed { return :refused_letter }
  if @entered_count is some(count) and count < @letters.size { :typed_on } else { none }
}

// Every change to the letters or the trim ends with this.
fn Mouth.respell(edit self, larva: Larva, take letters: Text) {
  require letters.size <= mouth_capacity
  claim @is_up_to_date(larva)

  @waiting = none
  if letters != @letters { @has_overflowed = false }
  @letters = letters
  @draft = read_draft(larva, @letters, @trim)
}

pub fn Mouth.set_trim(edit self, larva: Larva, trim: Int) {
  claim identical(self, Mouth { ..old self, trim: @trim, draft: @draft, waiting: none })

  @trim = trim.clamp(0, larva.tube.word().size - least_kept)
  @respell(larva, @letters)
}

pub fn Mouth.add_outline(edit self, larva: Larva, letter: Letter) {
  require @letters.size < mouth_capacity
  claim identical(self, Mouth { ..old self, letters: @letters, draft: @draft, waiting: none })

  @respell(larva, "{@letters}{Char(letter)}")
}

// Even a letter that isn't taken calls off a waiting Bind, or the rest of its word would be bound
// without it.
pub fn Mouth.refuse_letter(edit self) {
  claim identical(self, Mouth { ..old self, waiting: none, has_overflowed: @has_overflowed })

  @waiting = none
  @has_overflowed = @letters.size == mouth_capacity
}

pub fn Mouth.let_go(edit self, larva: Larva, index: Size) {
  require index < @letters.size

  if @entered_count is some(count) and index < count { @entered_count = none }

  // allow(slow-in-javascript): There are eight letters at most.
  @respell(larva, "{@letters[..index]}{@letters[index + 1..]}")
}

// Leaves just the larva's loose stones, however those have changed.
pub fn Mouth.clear_outlines(edit self, larva: Larva) {
  require larva.tube.loose.size <= mouth_capacity

  @entered_count = none
  @respell(larva, larva.tube.loose)
}

pub fn Mouth.wait_to_bind(edit self) {
  claim identical(self, Mouth { ..old self, waiting: @waiting, entered_count: @entered_count })

  :ready(move) = copy @draft else return
  @waiting = move
  if @entered_count is none { @entered_count = @letters.size }
}
