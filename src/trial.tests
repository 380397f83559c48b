test verb {
  :accepts     => "accepts a new connection"
  :keeps_extra => "keeps an extra connection"
  :is_resumed  => "is resumed by another process"
}
