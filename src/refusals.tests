test refusal {
  :dead(:moss)           => "Moss is dead."
  :married(:jude)        => "Jude has married, and nobody in this tale marries twice."
  :spurned(:vera, :jude) => "Vera told Jude no, and meant it."
  :no_mystery(:rook)     => "There's no open mystery in which Rook could be a suspect."
}
