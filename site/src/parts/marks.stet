// The small marks that every screen uses: a fault's badge, a station's name and a delay's minutes.
import icons { Icon }
import ../book
import ../rules/blame { Portion, blame_label }
import ../rules/delay { Fault }

// The style sheet gives each of these a color, as `--tone`.
pub fn tone_of(fault: Fault?) -> Str { fault?.name else "unexplained" }

pub view FaultIcon(fault: Fault?) {
  <span class="fault-icon" data-tone={tone_of(fault)}>
    match fault {
      some(:doors) => <Icon name={icons.door_open}/>
      some(:signal) => <Icon name={icons.traffic_cone}/>
      some(:points) => <Icon name={icons.split}/>
      some(:brakes) => <Icon name={icons.disc_3}/>
      some(:power) => <Icon name={icons.zap}/>
      some(:alarm) => <Icon name={icons.bell_ring}/>
      some(:illness) => <Icon name={icons.heart_pulse}/>
      some(:crowding) => <Icon name={icons.users}/>
      some(:obstruction) => <Icon name={icons.construction}/>
      some(:crew) => <Icon name={icons.user_x}/>
      some(:other) => <Icon name={icons.wrench}/>
      none => <Icon name={icons.circle_question_mark}/>
    }
  </span>
}

pub view Place(name: Str) {
  <span class="place">
    {name}
    for i, line in book.network.lines_at(name) key i {
      <i style.background-color={line.color.css} title="{line.name} line"></i>
    }
  </span>
}

// A bar that's divided among a delay's origins. Its own minutes are solid, and the rest are paler.
pub view MinuteBar(portions: [Portion], ...span) {
  <span class="minute-bar" ...>
    for portion in portions key portion.origin.id {
      <i
        data-tone={tone_of(portion.origin.delay.fault)}
        class.passed={not portion.is_own}
        style.flex-grow="{portion.minutes}"
        data-tip="{portion.minutes} min: {blame_label(portion.origin.delay.fault)}"
      ></i>
    }
  </span>
}
