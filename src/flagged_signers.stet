// Which of a deed's signers are flagged by name, and in which chains.
part of title

// A signer who's flagged by name, because they had died or else because they hold nothing.
data FlaggedSigner { signer: Holder, death_row: Size?, scope: Scope }

type Scope = everywhere | where_they_hold | where_the_pool_is_not_whole

fn flagged_signers(
  documents: [Document],
  row: Size,
  grant: Grant,
  chains: [Chain],
  deaths: Map<Text, Size>,
) -> List<FlaggedSigner> {
  proved require row < documents.size, knows_deaths(deaths, documents, row)
  spec able = able_at(documents, row)
  claim documents[row].givers.list.size > 1 or result.size + able.size <= 1
  claim every chain in chains {
    (any one in result { is_raised(one, chain.ledger, able) })
      == any giver in documents[row].givers.list {
        is_named_in_flag(giver, chains, chain, documents[row], grant, able)
      }
  }

  document = documents[row]
  var flagged = List<FlaggedSigner>()
  for giver in document.givers.list {
    if as_flagged_signer(giver, documents, row, grant, chains, deaths) is some(one) {
      flagged.push(one)
    }
  }

  flagged
}

fn as_flagged_signer(
  giver: Giver,
  documents: [Document],
  row: Size,
  grant: Grant,
  chains: [Chain],
  deaths: Map<Text, Size>,
) -> FlaggedSigner? {
  proved require row < documents.size, knows_deaths(deaths, documents, row)
  proved require documents[row].givers.list.has(giver)
  spec able = able_at(documents, row)
  claim documents[row].givers.list.size > 1 or result is none or able.is_empty()
  claim every chain in chains {
    (result is some(one) and is_raised(one, chain.ledger, able))
      == is_named_in_flag(giver, chains, chain, documents[row], grant, able)
  }

  (document, signer) = (documents[row], Holder.person(giver.name))
  if died_before(row, document.kind, signer, deaths) is some(death_row) {
    scope: Scope = if is_catch_all(chains, grant, [signer]) {
      :where_they_hold
    } else {
      :everywhere
    }

    return FlaggedSigner { signer, death_row, scope }
  }

  // A lone giver who holds nothing is flagged for an empty pool.
  if not document.givers.are_several() or giver.is_spouse or holds_any(chains, grant, signer) {
    return none
  }

  FlaggedSigner { signer, death_row: none, scope: :where_the_pool_is_not_whole }
}

fn FlaggedSigner.is_flagged_in(self, ledger: Ledger, able: [Holder]) -> Bool {
  claim result == is_raised(self, ledger, able)

  match @scope {
    :everywhere => true
    :where_they_hold => ledger.holds(@signer)
    :where_the_pool_is_not_whole => Fraction.one().exceeds(ledger.pool_of(able))
  }
}

fn flag_signers(
  edit chain: Chain,
  row: Size,
  share: Share,
  able: [Holder],
  flagged: [FlaggedSigner],
) {
  claim identical(chain.ledger, (old chain).ledger) and chain.tract == (old chain).tract
  claim adds_flags((old chain).flags, chain.flags, row)
  claim chain.flags.size <= (old chain).flags.size + flagged.size
  claim (chain.flags.size > (old chain).flags.size)
    == any one in flagged { is_raised(one, chain.ledger, able) }

  for one in flagged {
    if one.is_flagged_in(chain.ledger, able) {
      chain.flag_signer(row, one.signer, share, one.death_row)
    }
  }
}
