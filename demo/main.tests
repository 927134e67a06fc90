import system { FakeLog, FakeStdout }

test "the school ends up under Turkish rules" {
  var stdout = FakeStdout.new()
  code = with Console = edit stdout, Log = FakeLog.new() { main() }
  expect code == 0
  expect stdout.out.utf8_lossy().lines() == [
    "/Sınıf, under english rules: Işık.odt, ışık.odt, IŞIK (2).odt, Millî.txt, Resim, kod",
    "  SINIF/MİLLÎ.txt isn't there",
    "Refused: those rules would merge names in 2 folders",
    `  /Sınıf: "Işık.odt" = "ışık.odt"`,
    `  /Sınıf/Resim: "İzmir.png" = "izmir.png"`,
    "Settled:",
    "  /Sınıf: ışık.odt is now ışık (3).odt",
    "  /Sınıf/Resim: izmir.png is now izmir (2).png",
    "/Sınıf, under turkish rules: Işık.odt, IŞIK (2).odt, Millî.txt, Resim, kod, ışık (3).odt",
    "/Sınıf/Resim, under turkish rules: İzmir.png, izmir (2).png",
    "/Sınıf/kod, under exact rules: Makefile, makefile",
    "  SINIF/MİLLÎ.txt is file 3",
    `Refused: the folder already has "Işık.odt"`,
  ]
}
