import json
import server/scenarios
import server/test_db
import ./scenes

pub fn address(text: Str) -> Address { Address.read(text) else panic("not an address") }

expect domain_of("Ann@CS.Example.EDU") == "cs.example.edu"
expect domain_of(`"a@b"@Example.org`) == "example.org"
expect domain_of("ann") is none

expect address("Ann@MIT.edu") == address("ann@mit.edu")
expect address("Ann@MIT.edu").domain == "mit.edu"
expect json.encode(json.decode<Address>(`"O'Neil+x@MIT.edu"`)) == `"o'neil+x@mit.edu"`

test "what isn't an address, or could spell a domain in a second way, is refused" {
  text = each(
    "",
    "ann",
    "@mit.edu",
    "ann@",
    "a@b@mit.edu",
    "ann@mit.edu.",
    "ann@mit.edu ",
    "a@müller.de",
  )
  expect Address.read(text) is none
}

fn institution_at(domain: Str) -> Text { address("ann@{domain}").institution().utf8_lossy() }

test "any department is at its institution, which a country's shared suffix isn't" {
  department = each("", "CS.", "mail.cs.", "ac.", "ac.uk.")
  for sector in "ac co com edu go gov ne net or org re res".words() {
    expect institution_at("{department}ox.{sector}.uk") == "ox.{sector}.uk"
  }

  for institution in ["mit.edu", "tum.de", "ac.com", "co.12", "co.u1", "co.u", "acc.uk", "c.uk"] {
    expect institution_at("{department}{institution}") == institution
  }

  expect institution_at("ac.uk") == "ac.uk"
}

expect is_webmail(address("ann@GMail.com").domain) and is_webmail("163.com")
expect not is_webmail("mit.edu") and not is_webmail("gmail.com.example.org") and not is_webmail("")

// The database's copy is in a migration, which can't be edited, so a slip in the code's list shows.
test "the webmail list is the one that the database checks assignments by" with scenarios {
  scenes.with_server(() => {
    stored = test_db.rows("select domain from webmail_domain").filter_map(row => row[0])
    expect stored.sorted() == webmail_domains.keys().sorted()
  })
}

test "a domain that only looks like webmail isn't" {
  for listed in webmail_domains {
    name = listed.cut('.').0
    for domain in ["{name}.utoronto.ca", "{listed}.utoronto.ca", "{name}.edu", "mail.{listed}"] {
      expect not is_webmail(domain)
    }
  }
}

// These hold even if the same slip is made in both lists.
test "nothing on the webmail list is named as a university or a government body is" {
  for domain in webmail_domains {
    expect is_webmail(address("ann@{domain}").domain)
    expect not is_webmail("cs.{domain}") and not is_webmail("not{domain}")
    for label in domain.split('.') {
      expect label is not "edu" | "ac" | "gov" | "mil" and not label.starts_with("uni")
    }
  }
}

test "the companies that run webmail are institutions, at their staff's own domains" {
  for (webmail, staff) in [
    ("gmail.com", "google.com"),
    ("outlook.com", "microsoft.com"),
    ("yahoo.com", "yahooinc.com"),
    ("icloud.com", "apple.com"),
    ("proton.me", "proton.ch"),
    ("qq.com", "tencent.com"),
    ("163.com", "corp.netease.com"),
    ("yandex.ru", "yandex-team.ru"),
    ("naver.com", "navercorp.com"),
  ] {
    expect is_webmail(webmail) and not is_webmail(staff)
  }
}

test "addresses are sorted by their bytes, with no regard to a language's rules" {
  given = ["ab@x.edu", "A.c@x.edu", "a_a@x.edu", "a@x.edu"].map(text => address(text))
  expect sorted(given).map(one => one.lowercase)
    == ["a.c@x.edu", "a@x.edu", "a_a@x.edu", "ab@x.edu"]
}
