// The signs that the bench and the graph share. Each is drawn around the origin.

pub view RestSign() { <circle class="rest-sign" r="6.5"/> }
pub view TippingSign() { <path class="tipping-sign" d="M 0 -6 L 6 5 H -6 Z"/> }

pub view CenterSign() {
  <circle class="center-disc" r="6.5"/>
  <path
    class="center-quarters"
    d="M 0 -6.5 V 6.5 A 6.5 6.5 0 0 1 -6.5 0 H 6.5 A 6.5 6.5 0 0 0 0 -6.5"
  />
}
