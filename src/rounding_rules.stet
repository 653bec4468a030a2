// What a `weigh` line does to a batch's shares, and what it leaves alone. A firing is proved to
// give them the weights that `given` describes.
part of production

spec fn readings(whole: Int, shares: [Share], graduation: Graduation) -> Int {
  shares.sum(share => if share is :percent(percent) {
    reading(whole, percent, graduation)
  } else {
    0
  })
}

// A percentage only differs from its reading if the readings would make leaf or lose it.
pub proof fn percentages_are_as_read(
  whole: Grams,
  shares: [Share],
  graduation: Graduation,
  has_rest: Bool,
) {
  require every share in shares { share is :percent(_) }
  require percent_in(shares) <= 10_000, readings(whole, shares, graduation) <= whole
  require has_rest or percent_in(shares) < 10_000 or readings(whole, shares, graduation) == whole
  decreases shares.size
  claim every count in 0..=shares.size {
    given(whole, shares[..count], Rounding { graduation, has_rest })
      == readings(whole, shares[..count], graduation)
  }

  if shares.size > 0 {
    percentages_are_as_read(whole, shares[..shares.size - 1], graduation, has_rest)
  }
}

// The scales make no difference to a batch that isn't split by percentages.
pub proof fn only_percentages_are_rounded(
  whole: Grams,
  shares: [Share],
  graduation: Graduation,
  has_rest: Bool,
) {
  require every share in shares { share is not :percent(_) }
  decreases shares.size
  claim given(whole, shares, Rounding { graduation, has_rest }) == given(whole, shares, none)

  if shares.size > 0 {
    only_percentages_are_rounded(whole, shares[..shares.size - 1], graduation, has_rest)
  }
}
