// What a finished comparison's two tests say together.
import ./binomial { Difference }
import ./similarity { Similarity }

pub type Finding = different | no_difference_found | match | slightly_different | inconclusive

pub data Verdict {
  difference: Difference,
  similarity: Similarity?,  // if the plan has a tolerance
  tasters: Size,            // who made its picks
}

pub fn Verdict.finding(self) -> Finding {
  finding_for(@difference.is_different, @similarity?.is_within)
}

table finding_for(is_different: Bool, is_within: Bool?) -> Finding {
  false | none        => :no_difference_found
  false | some(true)  => :match
  false | some(false) => :inconclusive
  true  | none        => :different
  true  | some(true)  => :slightly_different
  true  | some(false) => :different
}
