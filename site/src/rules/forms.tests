// There's no dictionary to compare the list with, so these look for holes in families of words.
import ./words { everyday_words, is_word, other_words, read_words }

const irregular_verb_forms = """
  arisen arose ate awoke awoken bade beaten became been began begun bent bidden bit bitten bled
  blest blew blown bore born borne bought bound bred broke broken built burnt came caught chose
  chosen clung could crept dealt did doing done dost doth dove drank drawn dreamt drew driven
  drove drunk dug dyeing dying eaten echoes eyeing fallen fed fell felt fled flew flies flown
  flung forgot fought found froze frozen gave given got gotten grew ground grown had hanged has hast
  hath heard held hid hidden hung kept knelt knew known laid lain lay leant leapt learnt led left lent
  lit lost lying made meant met might molten paid pent pled proven ran rang relaid ridden risen
  rode rose rung said sang sank sat saw sawn seen sent sewn shaken shaven shod shone shook shot
  should shown shrank shrunk slept slid smelt snuck sold sought sown sped spelt spent spilt spoilt
  spoke spoken sprang sprung spun stole stolen stood strode struck strung stuck stung sung sunk
  sunken swam swept swore sworn swum swung taken taught taxied threw throve thrown told took tore
  torn trod tying undid undoes undone untied was wept were woke woken won wore worn would wound
  wove woven wrote
  """

const irregular_plurals = """
  axes cacti calves cilia dice echoes elves feet foci fungi geese halves heroes hooves knives
  leaves lives loaves men mice novae oases oilmen oxen pence people phyla radii selves sera taxmen
  teeth wives wolves women
  """

test "the irregular forms of everyday verbs are known, and so are irregular plurals" {
  forms = read_words(each(irregular_verb_forms, irregular_plurals))
  expect forms.filter(form => not is_word(form)) == []
}

// Each of these was looked at, and has no regular plural that's in common use.
const without_plural = """
  able about above acute after again agile ago ahead alike alive all alone along aloud also among
  ample any apart are ate aware away awful bad been began below big bleak blew bold born both
  brisk broad broke built calf came cheap child chose could cruel cute deaf deer dense did does
  done drank drew each eager easy eaten echo eerie elf else ever false far fatal feet few fled
  flew fond for from froze full fun gave geese given glad gone got greed grew grim grown had half
  hard has have hazy heard held here hero hid him his holy hot huge hung icy inner into its just
  kept knew large late later lazy least led legal lent less life lit lone lost loud loyal mad made
  many meant men met mice mild moist moose most much naive neat never news next nice none nor not
  noted now often once only onto ought outer paid peace poor pork proud pure quick quite quiz ran
  rang rare raw regal rigid ripe rode rosy rude rural sad said same sang sank sat seen self sent
  shall she sheep shelf shone shook sick since sleek slept sly smug snug soft solar sold some soon
  spent stood stuck such sung sunk sure swam swept taken tall teeth than that the them then there
  they thick thief this those threw tidal timid tiny tired today told too took tooth tore torn
  twice ugly under until upon urban usual vague vain valid vast very vivid wary was wavy weak
  weird went were what when where who whose why wife with woke woken woman women won wore worn
  worse worth would woven wrote yet you young zeal
  """

fn regular_plural(word: Str) -> Text {
  if ["S", "X", "Z", "CH", "SH"].any(ending => word.ends_with(ending)) { return "{word}ES" }
  if word.strip_suffix("Y") is some(stem) and not "AEIOU".bytes.has(stem[stem.size - 1]) {
    return "{stem}IES"
  }

  "{word}S"
}

test "every everyday word has its plural, unless it's known to have none" {
  exceptions = Set.of(read_words(without_plural))
  plurals =
    everyday_words.filter(word => not exceptions.has(word)).map(word => regular_plural(word))
  expect plurals.filter(plural => plural.size <= 6 and not is_word(plural)) == []
}

// Each of these was looked at too. A few have a plural that's spelled another way, such as LOCHS.
const rarer_without_plural = """
  abaci aback abaft abler achy acing acrid afar afire afoot afoul aft agape aging aglow agog ahem
  ahold ahoy airy ajar akin alee alga algae algal alit aloft aloof amid ammo amok anew anon apace
  aping apt apter arid arose arty ashen ashy askew astir atilt atop atria aurae aural avast avid
  awing awoke awry axial axing bade bah banal bani barer basal baser begat begot begun bland blase
  blest blown bluer boffo boney bony borne boxy brr burnt buxom cacti cagey cagy chic chid ciao
  cilia circa civil clad clung coxa coxae coy coyer crept cuing curt cuter cyber daft dang dank
  data dead dealt def deft dewy dicey dicta dire direr dirt doh dopey dopy dost doth dour dozy
  drat drawn drear droll ducal dug duh dumb duple dwelt dying edgy eek eking elan elfin elven
  ennui ere ergo erst eying fab fain faux fecal fetal fetid fewer fey feyer fie finer flown flung
  foci fora fore forgo forth foxy frail freer fro fugal fungi furze gaga gamey gamy gaunt gayer
  geez genii girt glam glib gloop gluey glum gonna gonzo gooey gory gosh gotta gruff hah haler
  hast haste hath heh hence hewn hey hic hmm hokey hokum holey homey hooey hove huger huh humid
  hying hyper icier ick icky idem iffy iliac iller inane inapt inept inert info infra inkle inky
  ionic irate iring jokey kaput keno kin kinda kine knelt koi krona krone lacey lacy laden laic
  laid lain lamer lank lax laxer leal leant leapt legit lest lewd lice lief lieu lisle lite lithe
  livid loath loch loci loth lox lucid lucre lunar lurid luxe lying magi mana manic media meek
  mega meh merer meta mid miry mopey mown moxie muter nada nah nary natal naval neath nee neo
  newer nicer nigh nimbi niter nitre nitro nodal nohow nope nosey nosy novae nth oaken oaten obese
  octal odder oft oho olden older ole ombre oof oomph oozy orzo ouch outdo outgo outre outta ova
  ovate overt ovine ovum owing oxen pacey paler papal penal pence pent per pert petit pfft phew
  phyla piney pix podia poi poky polar posh pow prim prone pshaw psst puce pukka puny pupae pupal
  purer pying qua quasi quod quoth rabid racy radii rah raj rapt rarer rawer redid relit rem renal
  reran resat ret rife rifer riper risen riven roman ropey ropy ruder ruing runic sacra safer
  sager sane saner sawn septa sera seta setae sewn shalt shh shier shod shorn shown shyer ska
  skint slain slid slier slung slunk slyer smote snide snuck sooth sorer sorta sown sox spake
  spilt spry spun staid stank stark stung stunk styli suave suing sulfa supra surer swore sworn
  swum swung tach tacit tao tarsi taut taxa tech tempi tepid terra terse thee thine thou thru thy
  tonal tori toric trite trod truer tubal twain twee twixt tying ugh ulnae ulnar uncut undid undue
  unfit unhip unlit unmet unto urine using uteri utile vapid veg vena venae venal veto via vile
  viler viral vita vitae voila vying wack wan wanna wast waxen waxy weer weest wept whee whew whiz
  whoa whom whoso wider wifey wifi wiry wiser wiz woad wont wove wrier wroth wrung wry yang yay
  yech yep yipe yon yore yum yup zein zen ziti zonal
  """

test "every rarer word has its plural, unless it ends in -S, -ED or -LY or is known to have none" {
  exceptions = Set.of(read_words(rarer_without_plural))
  plurals = other_words
    .filter(
      word => not exceptions.has(word) and not ["S", "ED", "LY"].any(end => word.ends_with(end))
    )
    .map(word => regular_plural(word))
  expect plurals.filter(plural => plural.size <= 6 and not is_word(plural)) == []
}

// Those of the stems that are built in with this ending just stuck on.
fn known_with(ending: Str, stems: [Text]) -> List<Text> {
  stems.map(stem => "{stem}{ending}").filter(word => is_word(word))
}

fn is_vowel(letter: u8) -> Bool { "AEIOU".bytes.has(letter) }

test "a last consonant after one vowel is doubled, unless the stress comes earlier" {
  stems = (everyday_words + other_words).filter(word => {
    [before, vowel, last] = word.bytes[word.size - 3..] else return false
    not is_vowel(before)
      and is_vowel(vowel)
      and not "AEIOUWXY".bytes.has(last)
      and not is_word("{word}E")
  })

  expect known_with("ED", stems).sorted() == read_words("edited evened exited ironed opened")
  expect known_with("ING", stems) == []
}

const verbs_without_regular_past = """
  beat bend bind blow buy cast come cut deal dig draw eat fall feed feel find fly get give go grow
  hear hit hold hurt keep know lay lend let lose make mean meet read rend ride rise run say seek
  sell send set shed shut take tell wear weep
  """

test "an irregular verb has no regular past" {
  stems = read_words(verbs_without_regular_past).flat_map(verb => {
    [Text(verb.strip_suffix("E") else verb), "{verb}{Char(verb[verb.size - 1])}"]
  })

  expect known_with("ED", stems) == []
}

test "a noun with an irregular plural has no regular one" {
  expect known_with("S", read_words("calf echo elf half hero life self thief veto wife")) == []
  expect known_with("ES", read_words("loch tach tech")) == []
}

test "a word in -CHES or -SHES has its singular" {
  plurals = other_words.filter(word => word.ends_with("CHES") or word.ends_with("SHES"))
  expect plurals.filter(
    word => not is_word(word[..word.size - 1]) and not is_word(word[..word.size - 2])
  ) == []
}
