stet 55 sha384:26ddffcae810c9e652173bd82c143449b901fbec22662ef3d37be99e9c436ea6b13803723d2f2c6d0cbd96cded67af8a

// All that this program may access. If its code needs more, stet check says what to add.
// A link in OUT may lead to an input, or anywhere else. No narrower right to read would follow it.
limits src/main.stet
  may read anything
  may edit $3
  only src/output_folder may use files except files.read
  only src/main, src/output_folder may use files.read
  only src/output_folder may use system.Path.any_links
  only src/main may use src/output_folder.stet
