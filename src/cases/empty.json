{
  "machines": []
}
