// A client's list of papers, and what it means for them.

pub type PaperName = Text
  where not it.is_blank() and it.char_count() <= 120, "Name each paper in up to 120 characters."

pub data Paper { key id: Text, name: PaperName, received_at: Moment? = none }

// A client who hasn't been asked for anything is neither ready nor late.
pub type Standing = no_list | missing | complete

pub fn standing(papers: [Paper]) -> Standing {
  claim (result is :missing) == (any paper in papers { paper.received_at is none })
  claim (result is :complete)
    == (papers.size > 0 and every paper in papers { paper.received_at is not none })

  if papers.is_empty() { return :no_list }
  if papers.any(paper => paper.received_at is none) { :missing } else { :complete }
}

pub fn missing_count(papers: [Paper]) -> Int { papers.count(paper => paper.received_at is none) }

// When standby may begin to serve this list's client. The wait lets the desk undo a slip.
pub fn settled_at(papers: [Paper]) -> Moment? {
  if standing(papers) is not :complete { return none }
  papers.filter_map(paper => paper.received_at).max().map(newest => newest + 15m)
}

pub data Progress { received: Int, asked: Int }

pub fn progress(papers: [Paper]) -> Progress {
  Progress { received: papers.count(paper => paper.received_at is not none), asked: papers.size }
}

// When a held time is open to others, if its client's papers are missing. It never is if `from`
// isn't before `until`.
pub data Opening { from: Moment, until: Moment }

// How surely a client has their time. If it's `closed`, papers are missing, but it can't open any
// more. If it's `withheld`, its accountant has left, and then it's none of the others.
pub type Hold = awaiting_list | penciled | open | closed | firm | withheld

pub fn hold(standing: Standing, opening: Opening, is_withheld: Bool, now: Moment) -> Hold {
  if is_withheld { return :withheld }
  match standing {
    :no_list => :awaiting_list
    :missing if opening.until <= now or opening.until <= opening.from => :closed
    :missing if now < opening.from => :penciled
    :missing => :open
    :complete => :firm
  }
}
