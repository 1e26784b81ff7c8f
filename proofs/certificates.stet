// Why a certificate can stop at the rank of the last name that was asked for.

part of eligible

proof fn few_rank_above(entries: [Entry], number: Int) {
  require number >= 1, entries.sorted((a, b) => a.rank < b.rank)
  claim every entry in entries {
    (entries.count(other => other.rank < entry.rank) < number)
      == (number > entries.size or entry.rank <= entries[number - 1].rank)
  }
}
