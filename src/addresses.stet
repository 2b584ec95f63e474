// Email addresses, their domains and their institutions.
import server/account

// An address in lower case, so that two spellings of one address are equal.
pub type Address { pub readonly lowercase: Text, pub readonly domain: Text }
  claim is_domain_of(@domain.bytes, @lowercase.bytes)

pub Address is Equal

pub Address is Shown {
  fn text(self) -> Text { @lowercase }
}

// Only ASCII is taken, since müller.de and xn--mller-kva.de would be two spellings of one domain.
pub Address is FromText {
  misfit = "must be an email address, in ASCII"

  fn read(text: Str) -> Address? {
    claim (result is not none)
      == (text.is_ascii() and account.is_email(text) and text.bytes.has('@'))
    claim if result is some(address) {
      is_lowercase_of(address.lowercase.bytes, text.bytes)
        and is_domain_of(address.domain.bytes, text.bytes)
    }

    if not (text.is_ascii() and account.is_email(text)) { return none }
    lowercase = text.lower_ascii()
    domain = try domain_of(lowercase)
    Address { lowercase, domain }
  }
}

// In ASCII order, which the database's own order needn't be.
pub fn sorted(people: [Address]) -> List<Address> {
  claim is_permutation(result, people)

  people.sorted_by(person => person.lowercase[..])
}

// Returns the lowercase part after the last @, or none if there's no @.
fn domain_of(address: Str) -> Text? {
  claim (result is none) == not address.bytes.has('@')
  claim if result is some(domain) { is_domain_of(domain.bytes, address.bytes) }

  at = try address.find_last('@')
  address[at + 1..].lower_ascii()
}

spec fn is_domain_of(domain: [u8], address: [u8]) -> Bool {
  start = address.size - domain.size
  start >= 1 and address[start - 1] == '@' and every i in 0..domain.size {
    address[start + i] != '@' and domain[i] == lowered(address[start + i])
  }
}

spec fn is_lowercase_of(lowercase: [u8], text: [u8]) -> Bool {
  lowercase.size == text.size and every i in 0..text.size { lowercase[i] == lowered(text[i]) }
}

// A change of case makes no second person, and so hides no conflict.
pub proof fn case_is_ignored(one: Str, other: Str) {
  require one.size == other.size
  require every i in 0..one.size { lowered(one.bytes[i]) == lowered(other.bytes[i]) }
  claim if Address.read(one) is some(first) and Address.read(other) is some(second) {
    first == second
  }
}

spec fn lowered(byte: u8) -> Int {
  if 'A' <= byte <= 'Z' { Int(byte) + 32 } else { Int(byte) }
}

// Returns the domain's last two labels, as in mit.edu, or else its last three, as in ox.ac.uk.
pub fn Address.institution(self) -> [u8] {
  claim @domain.bytes.ends_with(result)
  claim starts_institution(@domain.bytes, @domain.size - result.size)

  domain = @domain.bytes
  last_dot = domain.find_last('.') else return domain
  second_dot = domain[..last_dot].find_last('.') else return domain
  if not is_shared_suffix(domain[second_dot + 1..last_dot], domain[last_dot + 1..]) {
    return domain[second_dot + 1..]
  }

  third_dot = domain[..second_dot].find_last('.') else return domain
  domain[third_dot + 1..]
}

// Whether a country's institutions are registered under these two labels, as they are under ac.uk.
// The database's rule no_same_institution has a copy, so a change here needs a migration too.
fn is_shared_suffix(sector: [u8], country: [u8]) -> Bool {
  country.size == 2
    and country.all(byte => byte.is_letter())
    and sector is "ac" | "co" | "com" | "edu" | "go" | "gov" | "ne" | "net" | "or" | "org" | "re"
      | "res"
}

spec fn starts_institution(domain: [u8], start: Int) -> Bool {
  every last in 0..=domain.size {
    every second in 0..last {
      if is_label(domain, last, domain.size) and is_label(domain, second, last - 1) {
        if second > 0 and is_shared_suffix(domain[second..last - 1], domain[last..]) {
          is_label(domain, start, second - 1)
        } else {
          start == second
        }
      }
    }
  }
}

spec fn is_label(domain: [u8], start: Int, end: Int) -> Bool {
  0 <= start <= end <= domain.size
    and (start == 0 or domain[start - 1] == '.')
    and (end == domain.size or domain[end] == '.')
    and every i in start..end { domain[i] != '.' }
}

// Whether anyone can get an address at this domain, so that sharing it shows nothing.
pub fn is_webmail(domain: Str) -> Bool {
  // The claims about conflicts call this too, so they would accept whatever else it let off.
  claim result == any listed in webmail_domains { listed == domain }

  webmail_domains.has(domain)
}

// The database has a copy, so a change here needs a migration too.
const webmail_domains: Set<Text> = Set.of(
  """
    gmail.com googlemail.com
    outlook.com outlook.de outlook.es outlook.fr outlook.jp msn.com
    hotmail.com hotmail.co.uk hotmail.de hotmail.es hotmail.fr hotmail.it
    live.com live.ca live.cn live.co.uk live.de live.fr live.it live.nl
    yahoo.com yahoo.ca yahoo.co.in yahoo.co.jp yahoo.co.uk yahoo.com.au yahoo.com.br
    yahoo.de yahoo.es yahoo.fr yahoo.it ymail.com rocketmail.com aol.com
    icloud.com me.com mac.com
    proton.me protonmail.com protonmail.ch pm.me tuta.com tuta.io tutanota.com
    fastmail.com fastmail.fm hey.com mail.com mailbox.org posteo.de zoho.com zohomail.com
    gmx.com gmx.at gmx.ch gmx.de gmx.net web.de t-online.de
    free.fr laposte.net orange.fr libero.it seznam.cz wp.pl
    mail.ru bk.ru inbox.ru list.ru yandex.com yandex.ru ya.ru ukr.net
    qq.com foxmail.com 126.com 163.com yeah.net sina.com sohu.com aliyun.com
    naver.com daum.net hanmail.net rediffmail.com
    hotmail.be hotmail.ca hotmail.ch hotmail.co.jp hotmail.com.ar hotmail.com.au hotmail.com.br
    hotmail.nl hotmail.se
    live.be live.com.ar live.com.au live.com.mx live.dk live.ie live.in live.jp live.no live.se
    outlook.be outlook.com.au outlook.com.br outlook.in outlook.it outlook.pt
    yahoo.co.id yahoo.com.ar yahoo.com.hk yahoo.com.mx yahoo.com.sg yahoo.com.tw
    yahoo.gr yahoo.ie yahoo.in yahoo.se
    gmx.co.uk gmx.fr gmx.us tutamail.com tutanota.de yandex.by yandex.kz yandex.ua
    139.com sina.cn vip.qq.com nate.com rambler.ru
    """.words()
    .map(word => Text(word))
)
