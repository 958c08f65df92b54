# Archives That Give Way
A UDP server that receives a bank's bulk archives over a shared line, and yields when delay rises.
