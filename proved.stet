// The package's laws: how ratings and lists compare, and the harms that must never happen. They're
// in laws/, by subject. This module is only for proofs.

part laws/accepted, laws/refused, laws/one_rating, laws/two_ratings, laws/lists

// The lemmas that only the laws use.
part proofs/laws/bounding, proofs/laws/improving, proofs/laws/raising, proofs/laws/reaching
part proofs/laws/reordering_candidates, proofs/laws/reordering_parts, proofs/laws/respelling

must be proved

import ./denominators
import ./eligible { Candidate, EligibleList, Entry, ExamPart, TieBreak, make_list }
import ./exact
import ./papers
import ./ranking
import ./ratings { ExactPoints, Part, Points, Rating, Rounding, Rules, Total, Weight, rate }
import ./roster { Rated }
import ./sums
