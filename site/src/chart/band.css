.band {
  position: absolute;
  container-type: inline-size;
  white-space: nowrap;
}
