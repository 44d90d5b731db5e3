// The button that copies a link to the plan, and the notice for a link that came damaged.
import browser
import icons { Icon }
import widgets/toasts
import ./address
import ./worksheet

pub view DamagedLink() {
  fn plan_with_figures() {
    worksheet.confirm_figures()
    address.write(worksheet.address_contents)
  }

  <div class="panel damaged">
    <p role="alert">"That link is damaged, so the fields start from the example job."</p>
    <button class="primary screen-only" on.click={plan_with_figures()}>
      "Plan with these figures"
    </button>
  </div>
}

pub view CopyLink() {
  action copy_address() {
    skip if running

    address.write(worksheet.address_contents)
    if await Clipboard.write(window.location.href) {
      toasts.show("The link to this plan is copied.", kind: :success)
    } else {
      toasts.show("This browser wouldn’t copy it. Use the address bar instead.", kind: :error)
    }
  }

  <button disabled={not worksheet.has_plan} on.click={copy_address()}>
    <Icon name={icons.link}/>"Copy link"
  </button>
}
