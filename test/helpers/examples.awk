# Writes README.md's Nth program to FOLDER/N.example, and the text block after it, which shows what
# it prints, to FOLDER/N.example.output.

/^```stet/ { count++; file = folder "/" count ".example"; next }
/^```text/ { file = folder "/" count ".example.output"; next }
/^```/ { file = ""; next }
file != "" { print > file }
