// The torque wrench. Its socket is at the origin, and its handle runs 300 units to the right.
import ./parts { Torque }

// The handle screws along the scale, so its collar sits at the setting.
pub view WrenchShape(setting: Torque) {
  <rect class="shaft" x="20" y="-9" width="200" height="18" rx="4"/>
  <circle class="shaft" r="27"/>
  <circle class="ratchet" r="16"/>
  for mark in parts.lowest_torque..=parts.highest_torque by 4 {
    <line x1={scale_x(mark)} x2={scale_x(mark)} y1="-9" y2={if mark % 8 == 0 { 3 } else { -3 }}/>
  }
  <g class="handle" style.translate="{scale_x(setting)}px">
    <rect class="collar" y="-12" width="26" height="24" rx="4"/>
    <rect class="grip" x="24" y="-15" width="{276 - scale_x(setting)}" height="30" rx="12"/>
    <path class="knurl" d="M 42 -10 v 20 m 14 0 v -20 m 14 0 v 20 m 14 0 v -20"/>
  </g>
}

fn scale_x(torque: Int) -> Int { 50 + 3 * torque }
