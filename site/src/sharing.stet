// Keeps the job in the page's address, so that it outlasts a reload and can be sent to someone.
import browser
import icons { Icon }
import router
import widgets/toasts
import ./link { Link }
import ./worksheet

// Browsers limit how often an address may change, so it waits for a pause in the typing.
const settling_time = 300ms

// This is twice what a day's lines take, and is short enough for any server.
const most_refused_bytes = 1000

// One bad line shouldn't cost someone the rest of their day, so a refused paste is kept if it fits.
fn refused_counts() -> Text? {
  if worksheet.counts_refusal is none { return none }
  if worksheet.counts_text.size <= most_refused_bytes { worksheet.counts_text } else { "?" }
}

fn update_address() {
  // The address stays damaged too, or a reload would take the example for the person's job.
  if worksheet.is_link_damaged { return }

  wanted = Link {
    job: worksheet.current,
    units: worksheet.shown_units,
    day: if worksheet.current_day.is_empty() { none } else { worksheet.current_day },
  }

  is_up_to_date = not worksheet.is_address_damaged()
    and worksheet.linked() == wanted
    and worksheet.linked_mistakes() == worksheet.mistakes
    and worksheet.linked_refused_counts() == refused_counts()
  if is_up_to_date { return }

  // The job has some earlier figure for a field that's refused, which mustn't come back as a plan.
  if worksheet.has_mistakes {
    names = worksheet.mistakes.map(field => field.name).join(",")
    router.replace("?check={names}&counts={refused_counts() else ""}&job={wanted.text()}")
  } else {
    router.replace("?job={wanted.text()}")
  }
}

pub view DamagedLink() {
  fn plan_with_figures() {
    worksheet.accept_figures()
    update_address()
  }

  <div class="panel damaged">
    <p role="alert">"That link is damaged, so the fields start from the example job."</p>
    <button class="primary screen-only" on.click={plan_with_figures()}>
      "Plan with these figures"
    </button>
  </div>
}

pub view CopyLink() {
  // Back can return to an address that was written before the latest changes.
  task follow_job {
    restart on worksheet.current,
      worksheet.shown_units,
      worksheet.mistakes,
      worksheet.counts_text,
      router.url

    await sleep(settling_time)
    update_address()
  }

  action copy_address() {
    skip if running

    update_address()
    if await Clipboard.write(window.location.href) {
      toasts.show("The link to this plan is copied.", kind: :success)
    } else {
      toasts.show("This browser wouldn’t copy it. Use the address bar instead.", kind: :error)
    }
  }

  <button disabled={not worksheet.has_plan} on.click={copy_address()}>
    <Icon name={icons.link}/>"Copy link"
  </button>
}
