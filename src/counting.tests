// How many papers a client is told are missing.
import server/scenarios { checkpoint, set_peer, wait }
import ./helpers {
  Cast, ask_for_papers, file_of, headlines, mailed_headlines, nadirs_march, ticking,
}
import ./main { play }
import ./office_clock { OfficeClock }
import ./papers
import ./wording

with scenarios

test "an update gives the papers that are missing in all, and its mail those missing as it's sent" {
  (is_ticked, expected) =
    each<(Bool, Text)>((false, "2 papers are missing"), (true, "All of your papers are in"))
  play(() => {
    (Cast { admin, bo, .. }, began) = (nadirs_march(), checkpoint())
    ask_for_papers(admin, "bo", ["1099-B"])
    wait(1m)
    expect headlines(bo).last() == "2 papers are missing"
    expect mailed_headlines(began, "bo") == ["2 papers are missing"]

    set_peer("smtp", :down)
    told = headlines(bo).size
    ask_for_papers(admin, "bo", ["1098", "1099-R", "Photo ID"])
    wait(1m)
    file = file_of(admin, "bo")
    for paper in file.papers[2..] { admin.send(Server.papers.remove(paper.id, file.client.id)) }
    for name in ["W-2", "1099-B"] {
      if is_ticked { admin.send(ticking(admin, "bo", name)) }
    }

    since = checkpoint()
    set_peer("smtp", :ok)
    wait(30m)
    expect mailed_headlines(since, "bo") == [expected]
    expect headlines(bo)[told] == "5 papers are missing"
  })
}

test "an update that an earlier build gave reads as it did" {
  expect wording.message(:papers_asked(1), OfficeClock(none)).headline
    == "Your accountant needs 1 paper"
}
