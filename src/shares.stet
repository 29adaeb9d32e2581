// Divides a whole number into whole shares.

// Whether `part` is the whole number nearest to `total * weight / whole`.
pub spec fn is_nearest(part: Int, total: Int, weight: Int, whole: Int) -> Bool {
  -whole <= 2 * (part * whole - total * weight) <= whole
}

// Divides `total` in proportion to the weights. It rounds the running total, and not each share,
// since a station is moved by all the shares before it. Handing the remainder to the largest
// fractions would add up too, but along equal legs it would all go to the first few.
pub fn spread(total: Int, weights: [Int]) -> List<Int> {
  require weights.size > 0, weights.all(weight => weight > 0)
  claim result.size == weights.size and result.sum() == total
  claim every count in 0..=weights.size {
    is_nearest(result[..count].sum(), total, weights[..count].sum(), weights.sum())
  }

  whole = weights.sum()
  var shares = List<Int>(), weight_so_far = 0, given = 0
  for at, weight in weights {
    invariant shares.size == at and weight_so_far == weights[..at].sum() and given == shares.sum()
    invariant every count in 0..=at {
      is_nearest(shares[..count].sum(), total, weights[..count].sum(), whole)
    }

    weight_so_far += weight
    due = portion(total, weight_so_far, whole)
    shares.push(due - given)
    given = due
  }

  shares
}

fn portion(total: Int, weight: Int, whole: Int) -> Int {
  require whole > 0
  claim is_nearest(result, total, weight, whole)

  total.mul_div(weight, whole, :half_even) else panic("a portion is no larger than its total")
}
