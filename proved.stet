// The package's laws: how ratings and lists compare, and the harms that must never happen. They're
// in laws/, by subject. This module is only for proofs.

part laws/accepted, laws/refused, laws/one_rating, laws/two_ratings, laws/lists
part proofs/improving, proofs/laws, proofs/reaching, proofs/reordering

must be proved

import ./denominators
import ./eligible { Candidate, EligibleList, Entry, ExamPart, TieBreak, make_list }
import ./exact
import ./papers
import ./ranking
import ./ratings { ExactPoints, Part, Points, Rating, Rounding, Rules, Total, Weight, rate }
import ./roster { Rated }
import ./sums
