// There's no dictionary to compare the list with, so these look for holes in families of words.
import ./words { everyday_words, is_word }

fn capitals(words: Str) -> List<Text> { words.words().list().map(word => word.upper_ascii()) }

const irregular_verb_forms = """
  arisen arose ate awoke awoken bade beaten became been began begun bent bidden bit bitten bled
  blest blew blown bore born borne bought bound bred broke broken built burnt came caught chose
  chosen clung could crept dealt did doing done dost doth dove drank drawn dreamt drew driven
  drove drunk dug dyeing dying eaten echoes eyeing fallen fed fell felt fled flew flies flown
  flung forgot fought found froze frozen gave given got gotten grew ground grown had has hast hath
  heard held hid hidden hung kept knelt knew known laid lain lay leant leapt learnt led left lent
  lit lost lying made meant met might molten paid pent pled proven ran rang relaid ridden risen
  rode rose rung said sang sank sat saw sawn seen sent sewn shaken shaven shod shone shook shot
  should shown shrank shrunk slept slid smelt snuck sold sought sown sped spelt spent spilt spoilt
  spoke spoken sprang sprung spun stole stolen stood strode struck strung stuck stung sung sunk
  sunken swam swept swore sworn swum swung taken taught taxied threw throve thrown told took tore
  torn trod tying undid undoes undone untied was wept were woke woken won wore worn would wound
  wove woven wrote
  """

const irregular_plurals = """
  axes cacti calves cilia dice echoes elves feet foci fungi geese halves heroes hooves knives
  leaves lives loaves men mice novae oases oilmen oxen pence people phyla radii selves sera taxmen
  teeth wives wolves women
  """

test "the irregular forms of everyday verbs are known, and so are irregular plurals" {
  forms = capitals(each(irregular_verb_forms, irregular_plurals))
  expect forms.filter(form => not is_word(form)) == []
}

// Each of these was looked at, and has no regular plural that's in common use.
const without_plural = """
  able about above acute after again agile ago ahead alike alive all alone along aloud also among
  ample any apart are ate awake aware away awful bad been began below big bleak blew bold born
  both brisk broad broke built calf came cheap child chose could cozy cruel cute deaf deer dense
  did does done drank drew drove each eager easy eaten eerie elf else ever exact false far fatal
  feet few fled flew fond for from froze full fun gave geese given glad gone goose got greed grew
  grim grown had half hard has have hazy heard held here hid him his holy hot huge hung icy inner
  into its just kept knew knife large late later lazy least led legal lent less life lit lone lost
  loud loyal mad made many meant men met mice mild moist moose most much naive neat never news
  next nice none nor not noted now off often once only onto ought outer paid peace poor pork proud
  pure quick quite quiz ran rang rare raw regal rigid ripe rode rosy rude rural sad said same sang
  sank sat seen sent shall she sheep shelf shone shook sick since sleek slept sly smug snug soft
  solar sold some soon spent stood stuck such sung sunk sure swam swept taken tall teeth than that
  the them then there they thick thief this those threw tidal timid tiny tired today told too took
  tooth tore torn twice ugly under until upon urban usual vague vain valid vast very vivid wary
  was wavy weak weird went were what when where who whose why wife with woke woken woman women won
  wore worn worse worth would woven wrote yet you young zeal
  """

fn regular_plural(word: Str) -> Text {
  if ["S", "X", "Z", "CH", "SH"].any(ending => word.ends_with(ending)) { return "{word}ES" }
  if word.strip_suffix("Y") is some(stem) and not "AEIOU".bytes.has(stem[stem.size - 1]) {
    return "{stem}IES"
  }

  "{word}S"
}

test "every everyday word has its plural, unless it's known to have none" {
  exceptions = Set.of(capitals(without_plural))
  plurals =
    everyday_words.filter(word => not exceptions.has(word)).map(word => regular_plural(word))
  expect plurals.filter(plural => plural.size <= 6 and not is_word(plural)) == []
}
