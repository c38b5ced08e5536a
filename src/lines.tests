test "a line's span has its break, and the last line needn't have one" {
  found = lines_of(verse.Verse("Ab,\r\n\nc").characters())
  expect found.map(it => "{it.number}: {it.span.start} to {it.span.end}, {it.written}|{it.wording}")
    == ["0: 0 to 4, Ab,|ab", "1: 4 to 5, |", "2: 5 to 6, c|c"]
}

test "a line's wording is the same in any capitals, and keeps its accents and pictures" {
  expect wording("Işık, İpek!") == wording("ışık ipek") and wording("STRASSE") == wording("Straße")
  expect wording("là") != wording("la") and wording("🌙 rises") != wording("🌞 rises")
}
