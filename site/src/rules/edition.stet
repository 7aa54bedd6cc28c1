// A saved night is worked out again for its replay. So each evening records the edition of the
// snake's habits that it was lived by, and any change to those habits needs a new one.
import json { Json }

pub table Edition | circles_things: Bool | counts_meals: Bool {
  first           | false                | false
  second          | true                 | false
  third           | true                 | true
}

pub Edition is Json

pub const latest_edition = Edition.third
