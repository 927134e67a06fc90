// Makes up a school's folders, files and calls, the same way in every run.
import caseblind { Rules }
import random { Rng }
import unicode

const pupils = 4000
const handed_in = 200_000
const lookup_count = 500_000  // There are as many paths, and twice as many pairs.

// A folder is known by its position in the plan, where the root is first.
pub data PlannedFolder { parent: Size, name: Text, rules: Rules }
pub data Query { folder: Size, text: Text }
pub data Pair { a: Text, b: Text, rules: Rules }

pub data Plan {
  folders: List<PlannedFolder>,
  files: List<Query> = [],
  lookups: List<Query> = [],
  paths: List<Text> = [],
  pairs: List<Pair> = [],
  renames: List<(Query, Query)> = [],
  removals: List<Query> = [],
}

pub fn Plan.new() -> Plan {
  var rng = random.new(2027)
  var plan = Plan { folders: [PlannedFolder { parent: 0, name: "", rules: :turkish }] }
  for pupil in 0..pupils {
    home = plan.add_folder(0, "{pick(edit rng, pupil_names)} {1000 + pupil}", any_rules(edit rng))
    for subject in rng.sample(subjects, rng.between(10, 14)) {
      folder = plan.add_folder(home, subject, any_rules(edit rng))
      for _ in 0..file_count(edit rng) { plan.add_file(edit rng, folder, 10_000) }
    }
  }

  hand_in = plan.add_folder(0, "Ödev teslim", :turkish)
  for _ in 0..handed_in { plan.add_file(edit rng, hand_in, 1_000_000) }

  for _ in 0..lookup_count {
    file = plan.any_file(edit rng)
    plan.lookups.push(Query { ..file, text: plan.ask(edit rng, file, any_spelling(edit rng)) })
  }

  for _ in 0..lookup_count { plan.paths.push(plan.any_path(edit rng)) }
  for _ in 0..2 * lookup_count {
    file = plan.any_file(edit rng)
    b = plan.ask(edit rng, file, any_spelling(edit rng))
    plan.pairs.push(Pair { a: file.text, b, rules: plan.folders[file.folder].rules })
  }

  for i, file in rng.sample(plan.files, plan.files.size / 5) {
    if i % 2 == 0 {
      plan.removals.push(file)
    } else {
      folder = if rng.chance(0.5) { file.folder } else { plan.any_file(edit rng).folder }
      plan.renames.push((file, Query { folder, text: any_name(edit rng, 1_000_000) }))
    }
  }

  plan
}

fn Plan.add_folder(edit self, parent: Size, name: Str, rules: Rules) -> Size {
  @folders.push(PlannedFolder { parent, name, rules })
  @folders.size - 1
}

// One time in 200 it adds a pair of names, which clash when English and Turkish rules are swapped.
fn Plan.add_file(edit self, edit rng: Rng, folder: Size, numbers: Int) {
  name = any_name(edit rng, numbers)
  if rng.below(200) > 0 or name.size > 54 { return @files.push(Query { folder, text: name }) }
  twin = if @folders[folder].rules is :turkish { "sira" } else { "sıra" }
  for prefix in ["SIRA", twin] { @files.push(Query { folder, text: "{prefix} {name}" }) }
}

fn Plan.any_file(self, edit rng: Rng) -> Query { @files[rng.below(@files.size)] }

type Spelling = stored | other_case | absent

fn any_spelling(edit rng: Rng) -> Spelling {
  [Spelling.stored, :stored, :stored, :other_case, :other_case, :absent][rng.below(6)]
}

fn Plan.ask(self, edit rng: Rng, entry: Query, spelling: Spelling) -> Text {
  match spelling {
    :stored => entry.text
    :other_case => other_case(edit rng, entry.text, @folders[entry.folder].rules)
    :absent => any_name(edit rng, 1_000_000)
  }
}

fn Plan.any_path(self, edit rng: Rng) -> Text {
  (file, spelling) = (@any_file(edit rng), any_spelling(edit rng))
  var path = @ask(edit rng, file, spelling), at = file.folder
  while at != 0 {
    entry = Query { folder: @folders[at].parent, text: @folders[at].name }
    path = "{@ask(edit rng, entry, if spelling is :absent { :stored } else { spelling })}/{path}"
    at = entry.folder
  }

  path
}

fn other_case(edit rng: Rng, name: Str, rules: Rules) -> Text {
  composed = unicode.nfc(name)
  if rules is not :turkish {
    return composed.split_text("ı").map(s => unicode.upper(s)).join("ı")
  }

  small = unicode.lower(composed.replace("I", "ı").replace("İ", "i"))
  if small != composed and rng.chance(0.5) { small } else { unicode.upper(small.replace("i", "İ")) }
}

fn any_rules(edit rng: Rng) -> Rules {
  match rng.below(100) {
    0..=89 => :turkish
    90..=97 => :english
    else => :exact
  }
}

// From 1 to 60, and 15 on average.
fn file_count(edit rng: Rng) -> Int {
  var count = 1
  while rng.chance(0.939) { count = count % 60 + 1 }
  count
}

// From 8 to 60 bytes. Half have Turkish letters, and a tenth of those have combining accents.
fn any_name(edit rng: Rng, numbers: Int) -> Text {
  is_plain = rng.chance(0.5)
  loop {
    separator = if is_plain { pick(edit rng, ["-", "_"]) } else { " " }
    var name = pick(edit rng, if is_plain { plain_words } else { turkish_words }) + separator
    for _ in 0..rng.below(5) {
      is_plain_word = is_plain or rng.chance(0.3)
      name += pick(edit rng, if is_plain_word { plain_words } else { turkish_words }) + separator
    }

    name += "{rng.below(numbers)}.{pick(edit rng, extensions)}"
    if not is_plain and rng.chance(0.1) { name = unicode.nfd(name) }
    if 8 <= name.size <= 60 { return name }
  }
}

fn pick(edit rng: Rng, choices: [Str]) -> Text { choices[rng.below(choices.size)] }

const extensions = "odt pdf JPG png docx txt odp mp3".words().list()

const plain_words = """
  IMG DSC Scan ders notu ve rapor proje deney tarih fizik kimya Matematik sunum taslak son
  hafta kitap resim video test Unit essay FINAL yeni kopya soru cevap liste plan
  """.words()
  .list()

const turkish_words = """
  Işık gölge ödevi Ödev sınav çözüm Çalışma kâğıdı İstanbul İzmir Türkçe öğrenci şiir yazılı
  Coğrafya özet dönem bölüm Atatürk müzik canlılar sayılar güneş Şubat Mayıs ılık ünite Millî
  """.words()
  .list()

const pupil_names = """
  Ayşe.Yılmaz Mehmet.Kaya Zeynep.Demir İbrahim.Şahin Elif.Çelik Mustafa.Yıldız Emre.Arslan
  Irmak.Öztürk Burak.Kurt Gökçe.Aydın Deniz.Polat Selin.Aksoy Çağla.Doğan Kerem.Tekin
  """.words()
  .list()

const subjects = """
  Matematik,Türk Dili ve Edebiyatı,Fizik dersi,Kimya dersi,Biyoloji,Tarih dersi,Coğrafya
  İngilizce,Müzik dersi,Görsel Sanatlar,Bilişim,Belgeler,Resimler,İndirilenler,Masaüstü,Projeler
  """.lines()
  .flat_map(line => line.split(',').list())
