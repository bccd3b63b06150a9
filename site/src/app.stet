import ./booth/booth { Booth }

view Page() {
  <Booth/>
}
