// Why every urgent claim is met in full when they all fit.

part of urgency

proof fn claims_add_up(requests: [Request]) {
  claim requests.sum(request => Int(request.claimed))
    == claimed_by(requests, true) + claimed_by(requests, false)
}

proof fn none_falls_short(wants: [u16], shares: [u16]) {
  require wants.size == shares.size and every i, share in shares { share <= wants[i] }
  claim shares.sum() <= wants.sum()
  claim if shares.sum() == wants.sum() {
    every i, share in shares { share == wants[i] }
  }

  if shares.size > 0 {
    none_falls_short(wants[..wants.size - 1], shares[..shares.size - 1])
  }
}
