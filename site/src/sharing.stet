// Keeps the job in the page's address, so that it outlasts a reload and can be sent to someone.
import browser
import icons { Icon }
import router
import widgets/toasts
import ./link { Link }
import ./worksheet

// Browsers limit how often an address may change, so it waits for a pause in the typing.
const settling_time = 300ms

fn update_address() {
  wanted = Link { job: worksheet.current, units: worksheet.shown_units }
  if worksheet.linked() == wanted and worksheet.linked_mistakes() == worksheet.mistakes { return }

  // The job has some earlier figure for a field that's refused, which mustn't come back as a plan.
  if worksheet.has_mistakes {
    names = worksheet.mistakes.map(field => field.name).join(",")
    router.replace("?check={names}&job={wanted.text()}")
  } else {
    router.replace("?job={wanted.text()}")
  }
}

pub view CopyLink() {
  task warn_of_damage {
    if router.query("job") is some(text) and Link.read(text) is none {
      toasts.show("That link is damaged, so this is the example job.", kind: :error, duration: 0s)
    }
  }

  // Back can return to an address that was written before the latest changes.
  task follow_job {
    restart on worksheet.current, worksheet.shown_units, worksheet.mistakes, router.url

    await sleep(settling_time)
    update_address()
  }

  action copy_address() {
    skip if running

    update_address()
    if await Clipboard.write(window.location.href) {
      toasts.show("The link to this plan is copied.", kind: :success)
    } else {
      toasts.show("This browser wouldn’t copy it. Use the address bar instead.", kind: :error)
    }
  }

  <button disabled={worksheet.has_mistakes} on.click={copy_address()}>
    <Icon name={icons.link}/>"Copy link"
  </button>
}
