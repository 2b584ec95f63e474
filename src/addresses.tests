import json

pub fn address(text: Str) -> Address { Address.read(text) else panic("not an address") }

expect domain_of("Ann@CS.Example.EDU") == "cs.example.edu"
expect domain_of(`"a@b"@Example.org`) == "example.org"
expect domain_of("ann") is none

expect address("Ann@MIT.edu") == address("ann@mit.edu")
expect address("Ann@MIT.edu").domain == "mit.edu"
expect json.encode(json.decode<Address>(`"O'Neil+x@MIT.edu"`)) == `"o'neil+x@mit.edu"`

test "what isn't an address, or could spell a domain in a second way, is refused" {
  text = each(
    "",
    "ann",
    "@mit.edu",
    "ann@",
    "a@b@mit.edu",
    "ann@mit.edu.",
    "ann@mit.edu ",
    "a@müller.de",
  )
  expect Address.read(text) is none
}

expect is_webmail(address("ann@GMail.com").domain) and is_webmail("163.com")
expect not is_webmail("mit.edu") and not is_webmail("gmail.com.example.org") and not is_webmail("")
