// Shorthand that several files of tests use.

import codec
import dotcoder { Limits, Zone, ZoneLimit }

pub fn in_hex(messages: [List<u8>]) -> List<Text> { messages.map(bytes => codec.hex(bytes)) }

pub fn limit_on(zone: Zone, steps: Int) -> Limits { Limits { zones: [ZoneLimit { zone, steps }] } }
