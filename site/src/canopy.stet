import ./cloth { outline, polygon, stripes }
import ./point { Point }

pub view Canopy(corners: [Point]) {
  live edge = outline(corners)

  <path class="shadow" d={polygon(@edge)} transform="translate(14 11)"/>
  <g class="cloth">
    for i, stripe in stripes(@edge) key i {
      <path class="stripe" class.colored={stripe.is_colored} d={stripe.path}/>
      <path class="shade" d={stripe.path} opacity={0.34 * stripe.shade}/>
    }
  </g>
  <path class="hem" d={polygon(@edge)}/>
}
