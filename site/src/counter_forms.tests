import tzdata

test "a zone is suggested just when what's typed begins at the start of one of its words" {
  zones = tzdata.names().filter(zone => zone.has('/'))
  for source in ["America/Creston", "America/Port-au-Prince", "America/North_Dakota/New_Salem"] {
    for from in 0..source.size {
      for to in (from + 1)..=source.size {
        typed = source[from..to]
        if not is_letter(typed[0]) { continue }
        expect matching(zones, typed.upper_ascii()).sorted()
          == zones.filter(zone => has_at_a_word(zone.lower_ascii(), typed.lower_ascii()))
      }
    }
  }
}

fn is_letter(byte: u8) -> Bool { byte is 'a'..='z' | 'A'..='Z' }

fn has_at_a_word(zone: Str, typed: Str) -> Bool {
  for at in 0..zone.size {
    if (at == 0 or not is_letter(zone[at - 1])) and zone[at..].starts_with(typed) { return true }
  }

  false
}
