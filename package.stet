stet 55 sha384:26ddffcae810c9e652173bd82c143449b901fbec22662ef3d37be99e9c436ea6b13803723d2f2c6d0cbd96cded67af8a

// All that this program may access: it reads its first operand, and writes its second. It also
// asks which files its standard streams lead to. Only src/files/ touches a file, and only for main.
limits src/main.stet
  may read $1, /dev/stdin, /dev/stdout
  may edit $2
  only src/files/ may use files.read
  only src/files/saving may use files except files.read
  only src/main, src/files/ may use src/files/
