// How far one list of payoffs leads another, as a linear function of the odds.

import big { Integer }
import ../numbers/vectors { values }
import ../odds { Odds }
import ./simplex { Linear }

pub fn difference(payoffs: [Int], rival: [Int]) -> Linear {
  proved require payoffs.size == rival.size
  claim is_difference(result, payoffs, rival)
  claim every odds: Odds {
    if odds.shares.size == payoffs.size {
      odds.weighed(values(result)) == odds.weighed(payoffs) - odds.weighed(rival)
    }
  } by {
    difference_is_weighed(odds, result, payoffs, rival)
  }

  List.filled_by(payoffs.size, option => Integer.from_int(payoffs[option]).sub_int(rival[option]))
}

pub spec fn is_difference(leads: [Integer], payoffs: [Int], rival: [Int]) -> Bool {
  leads.size == payoffs.size == rival.size
    and every option, lead in leads { lead.value() == payoffs[option] - rival[option] }
}

pub proof fn difference_is_weighed(odds: Odds, leads: [Integer], payoffs: [Int], rival: [Int]) {
  require is_difference(leads, payoffs, rival), odds.shares.size == leads.size
  claim odds.weighed(values(leads)) == odds.weighed(payoffs) - odds.weighed(rival)

  vectors.dot_equals(1, values(leads), 1, payoffs, -1, rival, values(odds.shares))
}
