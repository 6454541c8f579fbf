// The luck that goes into a new tray.

pub type Code = Int where 100 <= it <= 999

// A tray's codes, from the left.
pub type Codes = [Code; 3] where it[0] != it[1] and it[0] != it[2] and it[1] != it[2]

// `choice` picks among up to six orders. Each count from one to six divides 60, so that's fair.
pub data Draw { choice: Int, codes: Codes } where 0 <= choice < 60

// The codes are drawn apart from the order, so they say nothing about it.
pub fn at_random() -> Draw {
  loop {
    if Codes.of([random_code(), random_code(), random_code()]) is some(codes) {
      return Draw { choice: Random.below(60), codes }
    }
  }
}

fn random_code() -> Code { 100 + Random.below(900) }
