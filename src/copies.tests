expect name_for("./chapters//one.tex") == "chapters/one.tex"
expect name_for("../thesis/one.tex") == "one.tex"
expect name_for("/thesis/one.tex") == "one.tex"
