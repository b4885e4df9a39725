// Whose signatures a sale would need.
import ./chain { Chain }
import ./claimants { Claim, claims_on, is_claimed }
import ./document { Parcels, Rights, Tract }
import ./fraction { Fraction }
import ./ledger { Holder }
import ./line { Line, Tone }
import ./title { Standing, Title, is_unmatched_death }
import ./wording { holder_name, of_the_whole, tract_name }

pub data Sale { parcels: Parcels = :all_parcels, rights: Rights = :both }

pub fn Sale.includes(self, tract: Tract) -> Bool {
  claim result == is_sold(self, tract)

  @rights.has(tract.right) and @parcels.has(tract.parcel)
}

// Goes from all parcels through each one by itself, and back.
pub fn Sale.with_next_parcel(self, parcels: [Text]) -> Sale {
  choices = [Parcels.all_parcels] + parcels.map(parcel => Parcels.named([parcel]))
  Sale { ..self, parcels: after(@parcels, choices) }
}

pub fn Sale.with_next_rights(self) -> Sale { Sale { ..self, rights: after(@rights, Rights.all) } }

fn after<T: Equal + Copy>(current: T, choices: [T]) -> T {
  at = choices.find(current) else panic("the current choice is one of them")
  choices[(at + 1) % choices.size]
}

pub data Interest { holder: Holder, tract: Tract, share: Fraction }

// The present shares of what's being sold.
pub fn interests(title: Title, sale: Sale) -> List<Interest> {
  // No share is left out.
  claim every chain in title.chains {
    every holder, share in chain.ledger.shares {
      if is_sold(sale, chain.tract) and share.top() > 0 {
        result.has(Interest { holder, tract: chain.tract, share })
      }
    }
  }

  // Nobody is listed for nothing, or for something that isn't being sold.
  claim every interest in result { is_sold(sale, interest.tract) and interest.share.top() > 0 }

  // Each share that's listed is really held, and none is listed twice.
  claim every interest in result { is_held(interest, title.chains) }
  claim has_no_repeats(result)

  var found = List<Interest>()
  for at, chain in title.chains {
    invariant every interest in found { is_held(interest, title.chains[..at]) }

    if sale.includes(chain.tract) { found += interests_in(chain) }
  }

  found
}

fn interests_in(chain: Chain) -> List<Interest> {
  claim every holder, share in chain.ledger.shares {
    share.top() == 0 or result.has(Interest { holder, tract: chain.tract, share })
  }

  claim every interest in result { is_held_in(chain, interest) and interest.share.top() > 0 }
  claim has_no_repeats(result)

  var found = List<Interest>()
  for holder, share in chain.ledger.shares {
    if not share.is_zero() { found.push(Interest { holder, tract: chain.tract, share }) }
  }

  found
}

spec fn is_held_in(chain: Chain, interest: Interest) -> Bool {
  chain.tract == interest.tract and chain.ledger.shares.get(interest.holder) == interest.share
}

spec fn is_held(interest: Interest, chains: [Chain]) -> Bool {
  any chain in chains { is_held_in(chain, interest) }
}

spec fn has_no_repeats(listed: [Interest]) -> Bool {
  every i in 0..listed.size {
    every j in 0..i {
      listed[i].holder != listed[j].holder or listed[i].tract != listed[j].tract
    }
  }
}

spec fn is_sold(sale: Sale, tract: Tract) -> Bool {
  keeps_right = (sale.rights is :surface and tract.right is :minerals)
    or (sale.rights is :minerals and tract.right is :surface)
  keeps_parcel = sale.parcels is :named(names) and not names.has(tract.parcel)
  not keeps_right and not keeps_parcel
}

// Everything that one holder has or claims in a sale.
data Party { holder: Holder, interests: List<Interest> = [], claims: List<Claim> = [] }

fn parties(title: Title, sale: Sale) -> List<Party> {
  // Every share and every claim in the sale is with its holder.
  claim every chain in title.chains {
    every holder, share in chain.ledger.shares {
      if is_sold(sale, chain.tract) and share.top() > 0 {
        any party in result {
          party.holder == holder
            and party.interests.has(Interest { holder, tract: chain.tract, share })
        }
      }
    }
  }

  claim every chain in title.chains {
    every claimed: Claim {
      if is_sold(sale, chain.tract) and is_claimed(title, chain, claimed) {
        any party in result { party.holder == claimed.holder and party.claims.has(claimed) }
      }
    }
  }

  // Nobody is asked to sign for anything else, or asked twice.
  claim every party in result { is_rightly_asked(party, title, sale) }
  claim every i in 0..result.size {
    every j in 0..i { result[i].holder != result[j].holder }
  }

  by_holder(interests(title, sale), claims_in_sale(title, sale))
    .values()
    .sorted_by(party => holder_name(party.holder))
}

spec fn is_rightly_asked(party: Party, title: Title, sale: Sale) -> Bool {
  party.interests.size + party.claims.size > 0
    and has_no_repeats(party.interests)
    and (every interest in party.interests {
      interest.holder == party.holder
        and is_sold(sale, interest.tract)
        and is_held(interest, title.chains)
        and interest.share.top() > 0
    })
    and every claimed in party.claims {
      claimed.holder == party.holder
        and is_sold(sale, claimed.tract)
        and any chain in title.chains { is_claimed(title, chain, claimed) }
    }
}

fn claims_in_sale(title: Title, sale: Sale) -> List<Claim> {
  claim every claimed: Claim {
    result.has(claimed)
      == (is_sold(sale, claimed.tract)
        and any chain in title.chains { is_claimed(title, chain, claimed) })
  }

  var found = List<Claim>()
  for chain in title.chains {
    if sale.includes(chain.tract) { found += claims_on(title, chain) }
  }

  found
}

spec fn is_grouped(found: Map<Holder, Party>, held: [Interest], claims: [Claim]) -> Bool {
  (every interest in held {
    found.get(interest.holder) is some(party) and party.interests.has(interest)
  })
    and (every claimed in claims {
      found.get(claimed.holder) is some(party) and party.claims.has(claimed)
    })
    and every holder, party in found {
      party.holder == holder
        and party.interests.size + party.claims.size > 0
        and has_no_repeats(party.interests)
        and (every interest in party.interests { interest.holder == holder and held.has(interest) })
        and every claimed in party.claims { claimed.holder == holder and claims.has(claimed) }
    }
}

fn by_holder(held: [Interest], claims: [Claim]) -> Map<Holder, Party> {
  proved require has_no_repeats(held)
  claim is_grouped(result, held, claims)

  var found = Map<Holder, Party>()
  for at, interest in held {
    invariant is_grouped(found, held[..at], [])

    found.get_or_insert(interest.holder, Party { holder: interest.holder }).interests.push(interest)
  }

  for at, claimed in claims {
    invariant is_grouped(found, held, claims[..at])

    found.get_or_insert(claimed.holder, Party { holder: claimed.holder }).claims.push(claimed)
  }

  found
}

table Section | heading: Str {
  owners      | "Owners who must sign"
  unresolved  | "Unresolved shares, which nobody can sign for yet"
  claimants   | "Claimants under flagged documents, who should sign a release"
}

fn section_of(party: Party, standing: Standing) -> Section {
  if party.interests.is_empty() {
    :claimants
  } else if standing is :living {
    :owners
  } else {
    :unresolved
  }
}

// The list, for the screen or for paper.
pub fn lines(title: Title, sale: Sale) -> List<Line> {
  // It has a line for everyone who holds or claims any of what's sold, and one for each share.
  claim every chain in title.chains {
    every holder, share in chain.ledger.shares {
      if is_sold(sale, chain.tract) and share.top() > 0 {
        result.has(name_line(title, holder))
          and result.has(share_line(Interest { holder, tract: chain.tract, share }))
      }
    }
  }

  claim every chain in title.chains {
    every claimed: Claim {
      if is_sold(sale, chain.tract) and is_claimed(title, chain, claimed) {
        result.has(name_line(title, claimed.holder))
      }
    }
  }

  // Whatever is sold, it isn't silent about the death of someone to whom no document gives
  // anything.
  claim every row in 0..title.documents.size {
    if is_unmatched_death(title.documents, row) {
      any line in result { line.text.contains(cite(title, row)) }
    }
  }

  opening =
    "Signatures for a sale of the {sale.rights.title} in {wording.parcel_list(sale.parcels)}"
  var found: List<Line> = [Line { text: opening, tone: :heading }]
  if title.chains.is_empty() { found.push(Line { text: "No document names a parcel yet." }) }
  found += death_lines(title)
  if title.chains.is_empty() { return found }

  found += sections(title, parties(title, sale))
  found += [Line { text: "" }, Line { text: "What the owners can convey", tone: :heading }]
  found
    + title.chains.filter(chain => sale.includes(chain.tract)).map(chain => coverage(title, chain))
}

// These come first, since any of the owners below may be the one who died.
fn death_lines(title: Title) -> List<Line> {
  claim every row in 0..title.documents.size {
    if is_unmatched_death(title.documents, row) {
      any line in result { line.text.contains(cite(title, row)) }
    }
  }

  found = title.unmatched_deaths().map(row => Line {
    text: "[!] {title.documents[row].giver()}: check the spelling in {cite(title, row)}",
    tone: :warning,
    indent: 1,
  })

  headed("Deaths of people to whom no document gives anything", found)
}

fn headed(heading: Str, below: [Line]) -> List<Line> {
  if below.is_empty() { return [] }
  [Line { text: "" }, Line { text: heading, tone: :heading }] + below
}

spec fn shows(lines: [Line], title: Title, party: Party) -> Bool {
  lines.has(name_line(title, party.holder))
    and every interest in party.interests { lines.has(share_line(interest)) }
}

fn sections(title: Title, everyone: [Party]) -> List<Line> {
  claim every party in everyone { shows(result, title, party) }

  section_lines(title, everyone, :owners)
    + section_lines(title, everyone, :unresolved)
    + section_lines(title, everyone, :claimants)
}

fn section_lines(title: Title, everyone: [Party], section: Section) -> List<Line> {
  claim every party in everyone {
    section_of(party, title.standing(party.holder)) != section or shows(result, title, party)
  }

  var found = List<Line>()
  for party in everyone {
    if section_of(party, title.standing(party.holder)) == section {
      found += party_lines(title, party)
    }
  }

  headed(section.heading, found)
}

fn cite(title: Title, row: Size) -> Text { wording.citation(row, title.documents[row]) }

fn party_lines(title: Title, party: Party) -> List<Line> {
  claim shows(result, title, party)

  [name_line(title, party.holder)]
    + party.interests.map(held => share_line(held))
    + party.claims.map(claimed => Line {
      text: "{tract_name(claimed.tract)}: a claim under {cite(title, claimed.row)}",
      indent: 3,
    })
}

fn name_line(title: Title, holder: Holder) -> Line {
  name = holder_name(holder)
  match title.standing(holder) {
    :living => Line { text: "[ ] {name}", indent: 1 }
    :estate(row) => Line {
      text: "[?] The heirs of {name} (see {cite(title, row)})",
      tone: :warning,
      indent: 1,
    }
    :unrooted => Line {
      text: "[?] Whoever holds what no root of title accounts for",
      tone: :warning,
      indent: 1,
    }
  }
}

fn share_line(held: Interest) -> Line {
  Line { text: "{tract_name(held.tract)}: {held.share}", indent: 3 }
}

fn coverage(title: Title, chain: Chain) -> Line {
  living = title.holdings(chain).filter(holding => holding.standing is :living)
  share = fraction.total(living.map(holding => holding.share))
  amount = if share.is_zero() { "nothing" } else { of_the_whole(share) }
  tone: Tone = if share == Fraction.one() { :holdings } else { :warning }
  Line { text: "{tract_name(chain.tract)}: {amount}", tone, indent: 1 }
}
