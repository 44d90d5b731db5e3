@media (any-pointer: coarse) {
  input { display: none; }
}
