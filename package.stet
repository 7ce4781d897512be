stet 55 sha384:26ddffcae810c9e652173bd82c143449b901fbec22662ef3d37be99e9c436ea6b13803723d2f2c6d0cbd96cded67af8a

// All that this program may access. The commands that it starts have the user's own rights.
limits src/main.stet
  may read anything  // Git's folder may be above this one, or anywhere else.
  may edit .  // only to lock it
  may run /bin/sh -c *
  only src/supervisor may use programs
  only src/git may use system.any_path
  only src/logs, src/tree may use system.Path.any_links  // only to see what a link leads to
