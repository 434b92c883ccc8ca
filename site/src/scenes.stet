// The opening story: what its office does, and how each passage looks at it.
import ./calendar { Month }
import ./lens { Lens, Side }
import ./measures { Measure }
import ./office { Office }
import ./reading { measure_reading }
import ./year { Plan, office_on }

// The office takes the newest first in July and August, and the oldest before and after.
pub const story_plan: Plan = [
  :oldest, :oldest, :oldest, :oldest, :oldest, :oldest, :newest, :newest, :oldest, :oldest,
]

pub table Scene | end_of: Month | follows: Month | measure: Measure? | side: Side {
  opening       | :august       | :april         | none              | :counted
  quiet         | :february     | :january       | none              | :counted
  surge         | :june         | :april         | none              | :counted
  headline      | :june         | :april         | :headline         | :counted
  quick_fix     | :august       | :april         | :headline         | :counted
  left_out      | :august       | :april         | :headline         | :left_out
  open_age      | :august       | :april         | :open_age         | :counted
  survivors     | :august       | :april         | :open_age         | :left_out
  known         | :august       | :april         | :eventual         | :counted
  unknown       | :august       | :june          | :eventual         | :counted
  reckoning     | :october      | :june          | :eventual         | :counted
}

pub fn Scene.office(self) -> Office { office_on(@end_of.end(), story_plan) }

pub fn Scene.lens(self) -> Lens? { Lens { measure: try @measure, month: @follows, side: @side } }

// The passages quote their figures from here, so they can't disagree with the chart.
pub fn Scene.quote(self, measure: Measure) -> Text {
  measure_reading(measure, @office(), @follows).in_words()
}
