// Glossaries for the tests.
import ./glossary { Glossary }

// Reads entries written as "water=agua; leave now=salga ahora".
pub fn glossary_of(entries: Str) -> Glossary {
  var glossary = Glossary()
  for entry in entries.split(';') {
    (original, some(translation)) = entry.cut('=') else continue
    glossary.add(original, translation)
  }

  glossary
}
