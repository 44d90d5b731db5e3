// The frame of a verdict at the top of the page.
import icons { Icon }

pub view Banner(is_bad: Bool, children: view(), ...div) {
  <div class="verdict" class.bad={is_bad} ...>
    <Icon name={if is_bad { icons.triangle_alert } else { icons.circle_check }}/>
    children()
  </div>
}
