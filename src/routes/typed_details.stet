// The body of a request that names one detail, as a mark or a lookup does.
import error
import json { Json }
import /src/details { Detail, Kind }

pub type Typed = Text where it.size <= 10_000
pub data TypedDetail is Json { kind: Kind, value: Typed }

pub fn one_detail(take named: Detail?) -> Detail {
  error.check_field("value", named, "must be one detail of this kind")
}
