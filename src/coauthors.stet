// Whom a reviewer has written with in the history.
import ./addresses { Address }

// At the quotas there can be 200 million pairs of a reviewer and a past coauthor. So reviewers
// share one table, in which each author has a bit for each of them, and `place` says which.
pub data Coauthors { bits_by_author: Frozen<Map<Text, Bits>>, place: Size }

pub fn Coauthors.nobody() -> Coauthors { Coauthors { bits_by_author: Frozen.of(Map()), place: 0 } }

pub fn Coauthors.has(self, author: Address) -> Bool {
  @bits_by_author.get(author.lowercase) is some(bits) and is_set(bits, @place)
}

// Each Int holds 64, from its highest bit down, as when Postgres casts a bit string.
pub type Bits = List<Int>

pub fn is_set(bits: Bits, place: Size) -> Bool {
  bits.get(place / 64) is some(word) and ((word >> (63 - place % 64)) & 1) == 1
}
