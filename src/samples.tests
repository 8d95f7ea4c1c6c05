// Small values that the modules' tests share. With so few, generated ones often meet and tie.

pub type Minute = Int where 0 <= it <= 40
pub type User = ann | bo | cy | di
pub type Program = matlab | stata

pub fn minute(number: Int) -> Moment { Moment.epoch() + 1m * number }

pub fn minute_of(at: Moment) -> Int { (at - Moment.epoch()) / 1m }
