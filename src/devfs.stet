// Looks at the names in /dev. Even opening a serial port can reset the device behind it.
import file_details
import io
import ./process { Inode }
import ./terminal_text { Driver }

// Returns the path of the file with these numbers, if it's a terminal.
pub fn terminal_path(device: Int, inode: Inode, drivers: [Driver]) -> Text? {
  claim never uses files except [
    io.Folder.open_to_read,
    io.Folder.list_names,
    file_details.metadata_in,
  ]

  folder = io.Folder.open_to_read("/dev")
  for name in folder.list_names() {
    file = file_details.metadata_in(folder, name) else continue
    is_terminal =
      file.kind is :char_device and drivers.any(driver => driver.has(file.major, file.minor))
    if is_terminal and file.device == device and file.inode == inode { return "/dev/{name}" }
  }

  none
}
