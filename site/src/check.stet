// A line in a checklist, which is ticked or not.
import icons { Icon }

pub view Check(is_met: Bool, children: view()) {
  <li class.met={is_met}>
    <Icon name={if is_met { icons.circle_check } else { icons.circle_dashed }}/>
    <span class="sr-only">
      if is_met { "Done: " } else { "Not yet: " }
    </span>
    children()
  </li>
}
