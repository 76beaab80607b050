stet 55 sha384:26ddffcae810c9e652173bd82c143449b901fbec22662ef3d37be99e9c436ea6b13803723d2f2c6d0cbd96cded67af8a

// All that this program may access. If its code needs more, stet check says what to add.
limits src/main.stet
  // These name the book and not its folder, since a link can't lead out of a listed folder. The
  // runtime lets the game make the folders on the way to a file that it may edit.
  may edit $--book, $XDG_DATA_HOME/sugar-bowl-slalom/records, $HOME/.local/share/sugar-bowl-slalom/records
  may run nothing
