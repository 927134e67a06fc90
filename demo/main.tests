import system { FakeLog, FakeStdout }

test "the class folder ends up under Turkish rules" {
  var stdout = FakeStdout.new()
  code = with Console = edit stdout, Log = FakeLog.new() { main() }
  expect code == 0
  expect stdout.out.utf8_lossy().lines() == [
    "Under english rules: Işık.odt, İzmir.png, ışık.odt, izmir.png, Millî.txt",
    "  SINIF/MİLLÎ.txt isn't there",
    `Refused: those rules would merge "Işık.odt" = "ışık.odt", "İzmir.png" = "izmir.png"`,
    "Under turkish rules: Işık.odt, İzmir.png, Millî.txt, (2) ışık.odt, (2) izmir.png",
    "  SINIF/MİLLÎ.txt is file 4",
    `Refused: the folder already has "Işık.odt"`,
  ]
}
