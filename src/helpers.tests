import ./talk { Talk }

pub fn talk_of(transcript: Str) -> Talk { Talk.parse(transcript) else panic("it has no words") }
