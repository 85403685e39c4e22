// Keeps futures orders matched to an exporter's physical position in soybeans.

pub module
