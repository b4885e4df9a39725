// Who gives by a document. Only a deed can have more than one giver, and they're its *signers*.
import unicode

// A spouse may sign without owning anything.
pub data Giver { name: Text, is_spouse: Bool = false }

pub const spouse_mark = "(spouse)"

pub type Givers { pub readonly list: List<Giver> }
  // Somebody signs as an owner, and nobody is named twice, however their name is spelled.
  claim any giver in @list { not giver.is_spouse }
  claim every i in 0..@list.size {
    every j in 0..i {
      unicode.name_key(@list[i].name) != unicode.name_key(@list[j].name)
    }
  }

pub Givers is Equal

pub type BadGivers = named_twice(Text) | no_owner

pub fn Givers.one(name: Str) -> Givers { Givers { list: [Giver { name }] } }

pub fn Givers.of(list: [Giver]) -> Givers {
  claim if succeeds { result.list == list }

  var seen = Set<Text>()
  for giver in list {
    if not seen.add(unicode.name_key(giver.name)) { fail BadGivers.named_twice(giver.name) }
  }

  if list.all(giver => giver.is_spouse) { fail BadGivers.no_owner }
  Givers { list }
}

pub fn Givers.are_several(self) -> Bool { @list.size > 1 }

pub fn Givers.names(self) -> List<Text> { @list.map(giver => giver.name) }

pub fn Givers.respell(edit self, at: Size, take name: Text) {
  require at < @list.size
  proved require unicode.name_key(name) == unicode.name_key(@list[at].name)
  claim @list == (old @list).with_item_at(at, Giver { ..(old @list)[at], name })

  @list[at].name = name
}
