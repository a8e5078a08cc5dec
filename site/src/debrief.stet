// The screen that explains a tested cover. All of it is worked out from the record.
import browser
import icons { Icon }
import ./assembly { Assembly }
import ./comparison { Comparison }
import ./lessons { Findings, Recipe }
import ./seal
import ./sharing { copy_link }
import ./units { kilonewtons }
import ./way_back

pub view Debrief(job: Assembly, is_known_whole: Bool) {
  <main class="debrief">
    if not is_known_whole {
      <p class="alert warning" role="alert">
        "This is an older kind of link, so there's no telling whether it's been cut short or changed. "
        "Check the number of clicks with whoever sent it."
      </p>
    }
    <header>
      <hgroup>
        <h2 tabindex="-1" autofocus>{headline(job)}</h2>
        <p>
          "The gasket needs {kilonewtons(seal.sealing_force)} kN all the way round. "
          "Its weakest spot had {seal.describe_weakest_spot(job.joint)}. "
          "Beside your replay is the same part, brushed and tightened by the book."
        </p>
      </hgroup>
      <button class="ghost" on.click={await copy_link(window.location.href, "replay")}>
        <Icon name={icons.link}/>"Copy link"
      </button>
      <button on.click={way_back.go()}>
        <Icon name={icons.arrow_left}/>
        if way_back.is_from_an_audit { "Back to the audit" } else { "Back to the bench" }
      </button>
    </header>
    <Comparison job={job}/>
    <div class="lessons">
      <Findings joint={job.joint}/>
      <Recipe cover={job.part.cover}/>
    </div>
  </main>
}

fn headline(job: Assembly) -> Text {
  clicks = job.click_count().with_noun("click", "clicks")
  cover = "the {job.part.cover.title.lower_ascii()} cover"
  if seal.is_sealed(job.joint) {
    "After {clicks}, {cover} is sealed"
  } else {
    "After {clicks}, {cover} leaks"
  }
}
