// What's said of the open valley, beside its map.
import ./bests
import ./keeping
import ./session
import ./travel
import ./words

pub view Briefing() {
  <section class="briefing">
    <h2>{travel.here.title()}</h2>
    <p>{travel.here.brief()}</p>
    <Remarks/>
  </section>
}

// These go in the verdict too, since a valley whose game is finished opens there.
pub view Remarks() {
  if bests.best(travel.here) is some(best) {
    <small class="remark best">"Your best is {best.wishes_granted} of {best.villages}."</small>
  }
  if session.holds_borrowed_water {
    <small class="remark borrowed">
      "This game has water that a link released, so it doesn't count toward your best."
    </small>
  }
  if keeping.has_years_to_lose { <small class="remark unkept">{words.not_kept}</small> }
}
