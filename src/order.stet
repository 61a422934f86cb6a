// What a photo is filed under: an order, a stage of its delivery, and a take.
import json { Json }

pub type OrderCode = Text where is_order_code(it)
pub type TakeNumber = u8 where it >= 1

pub table Stage | code: u8 {
  pickup        | 1
  dropoff       | 2
}

pub Stage is Json

// What a photo shows. Each courier's takes of it are counted separately.
pub data Subject { order: OrderCode, stage: Stage }

pub data Label { subject: Subject, take_number: TakeNumber }

// A code is also a file's name, so it has no dot or slash.
fn is_order_code(code: [u8]) -> Bool {
  1 <= code.size <= 32 and code.all(byte => byte is 'A'..='Z' | '0'..='9' | '-')
}

pub fn Subject.of(stage_code: u8, order: [u8]) -> Subject? {
  stage: Stage = match stage_code {
    1 => :pickup
    2 => :dropoff
    else => return none
  }

  Subject { order: try OrderCode.of(try order.utf8()), stage }
}

pub fn Label.of(stage_code: u8, take_number: u8, order: [u8]) -> Label? {
  Label { subject: try Subject.of(stage_code, order), take_number: try TakeNumber.of(take_number) }
}
