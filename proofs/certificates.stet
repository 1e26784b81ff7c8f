// Why a certificate can stop at the rank of the last name that was asked for.

part of eligible

proof fn few_rank_above(entries: [Entry], number: Int) {
  require number >= 1, entries.sorted((a, b) => a.rank < b.rank)
  claim every entry in entries {
    (entries.count(other => other.rank < entry.rank) < number)
      == (number > entries.size or entry.rank <= entries[number - 1].rank)
  } by {
    if number > entries.size {
      prove entries.count(other => other.rank < entry.rank) <= entries.size
    } else if entry.rank <= entries[number - 1].rank {
      count_join(entries[..number - 1], entries[number - 1..], other => other.rank < entry.rank)
      prove entries[number - 1..].count(other => other.rank < entry.rank) == 0
    } else {
      count_join(entries[..number], entries[number..], other => other.rank < entry.rank)
      prove entries[..number].count(other => other.rank < entry.rank) == number
    }
  }
}
