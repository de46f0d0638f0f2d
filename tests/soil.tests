// Record types that lend their fields, for lent.tests to draw from another module.
import contours
import json { Json }
import ./helpers { wedge }

pub type Private { x: F64, y: F64, ph: F64 }
pub Private is contours.Field { may read }

pub fn private_wedge() -> List<Private> { wedge.map(((x, y, ph)) => Private { x, y, ph }) }

pub type Labeled { pub x: F64, pub y: F64, pub ph: F64, label: Text = "" }
pub Labeled is contours.Field { may read }

pub fn labeled_wedge() -> List<Labeled> { wedge.map(((x, y, ph)) => Labeled { x, y, ph }) }

type Ph = F64 where 0.0 <= it <= 14.0
pub type Limited { x: F64, y: F64, ph: Ph }
pub Limited is contours.Field { may read }

pub fn limited_wedge() -> List<Limited> { wedge.map(((x, y, ph)) => Limited { x, y, ph }) }

pub data Noted { x: F64, y: F64, ph: F64, note: Text = "" }
Noted is Json { skip note }
pub Noted is contours.Field { may read }

pub data Keyed { x: F64, y: F64, ph: F64, key: secret [u8; 2] }

pub Keyed is contours.Field {
  may read
  skip key
  has_secret = true
}

data Visit { day: Int = 0 }
type Weather = dry | wet

// This holds any kind of reading, beside fields whose types no other module can name.
pub type Hidden<T> { x: i8, y: i8, ph: T, depth: u8, visit: Visit, weather: Weather? }
  where depth <= 30

pub Hidden<T> is contours.Field { may read }

// The same numbers, with nothing hidden.
pub data Open<T> { x: i8, y: i8, ph: T, depth: u8 } where depth <= 30

pub fn hide<T: Copy>(records: [Open<T>]) -> List<Hidden<T>> {
  records.map(record => Hidden {
    x: record.x,
    y: record.y,
    ph: record.ph,
    depth: record.depth,
    visit: Visit {},
    weather: :dry,
  })
}

// This has secrets of several kinds, and a format skips its readings as well as its note.
pub data Guarded {
  x: i8,
  y: i8,
  ph: Ph? = none,
  depth: u8 = 0,
  note: Text = "",
  key: secret [u8; 2] = [0; 2],
  pin: secret u32 = 0,
  owner: Keyed? = none,
} where depth <= 30

Guarded is Json { skip ph, depth, note, key, pin, owner }

pub Guarded is contours.Field {
  may read
  skip key, pin
  has_secret = true
}
