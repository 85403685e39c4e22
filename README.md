# Soybean Hedge Order Keeper
A library for a C++ gateway, which keeps futures orders matched to an exporter's physical position.
